// Watches a target and the value that chases it, and grades the response to each step in the
// target. This file lists all that other programs can use. Start with Watcher, in watcher.stet.

pub module

import ./excursion
import ./finding
import ./hunting
import ./record
import ./response
import ./sample
import ./settings
import ./size_class
import ./sluggishness
import ./step
import ./stuck
import ./summary
import ./trend
import ./watcher

pub type Watcher = watcher.Watcher

// What it's given.
pub type Settings = settings.Settings
pub type Threshold = settings.Threshold
pub type Tolerance = settings.Tolerance
pub type Fraction = settings.Fraction
pub type Span = settings.Span
pub type Window = settings.Window
pub type Margin = settings.Margin
pub type Factor = settings.Factor
pub type SwingCount = settings.SwingCount
pub type SizeLimits = settings.SizeLimits
pub type Sample = sample.Sample
pub type BadSample = sample.BadSample

// What it measures.
pub type Step = step.Step
pub type Direction = step.Direction
pub type SizeClass = size_class.SizeClass
pub type Response = response.Response
pub type Outcome = response.Outcome
pub type Summary = summary.Summary
pub type ClassSummary = record.ClassSummary
pub type Record = record.Record
pub type Trend = trend.Trend

// What it reports.
pub type Finding = finding.Finding
pub type Sluggishness = sluggishness.Sluggishness
pub type Symptom = sluggishness.Symptom
pub type Slowdown = sluggishness.Slowdown
pub type LeftoverError = excursion.LeftoverError
pub type Hunting = hunting.Hunting
pub type Stuck = stuck.Stuck
