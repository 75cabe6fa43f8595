// Keeps incremental checksums of a shared game world, and traces a disagreement between players to
// a tick, object and field.

pub module

import ./core/schema
import ./core/tracker
import ./core/values

// Declaring the world.
pub type Schema = schema.Schema
pub type Kind = schema.Kind
pub type Field<T> = schema.Field<T>
pub type SchemaError = schema.SchemaError
pub trait Value = values.Value

// Following its changes.
pub type Tracker = tracker.Tracker
pub type Object = tracker.Object
pub type TrackerError = tracker.TrackerError
