// Keeps incremental checksums of a shared game world, and traces a disagreement between players to
// a tick, object and field. It can then repair one player's world from another's.

pub module

import ./core/corrections
import ./core/history
import ./core/repair
import ./core/report
import ./core/schema
import ./core/search
import ./core/timeline
import ./core/tracker
import ./core/values

// Declaring the world.
pub type Schema = schema.Schema
pub type Kind = schema.Kind
pub type Field<T> = schema.Field<T>
pub type SchemaError = schema.SchemaError
pub trait Value = values.Value
pub trait Readable = values.Readable

// Following its changes.
pub type Tracker = tracker.Tracker
pub type Object = tracker.Object
pub type TrackerError = tracker.TrackerError
pub type Limits = history.Limits
pub type Limit = history.Limit
pub type Tick = timeline.Tick
pub type Agreement = timeline.Agreement

// Tracing a disagreement.
pub type Search = search.Search
pub type Progress = search.Progress
pub type SearchError = search.SearchError
pub type Report = report.Report
pub type Difference = report.Difference
pub type Detail = report.Detail
pub type FieldDifference = report.FieldDifference
pub type Side = report.Side
pub type Reading = values.Reading

// Repairing a world.
pub type Offer = repair.Offer
pub type OfferProgress = repair.OfferProgress
pub type Repair = repair.Repair
pub type RepairProgress = repair.RepairProgress
pub type RepairError = repair.RepairError
pub type Corrections = corrections.Corrections
pub type Correction = corrections.Correction
pub type Action = corrections.Action
pub type FieldCorrection = corrections.FieldCorrection
