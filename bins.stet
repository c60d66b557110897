// Grouped counts that can be added even when their bins' edges differ. Each question is answered
// with the tightest bounds that hold wherever the items lie within their bins.

pub module

import ./scale
import ./span as spans

pub type Span<T: Ordered + Copy + Owned> = spans.Span<T>
pub type EdgeError = spans.EdgeError
pub trait HasLeast = scale.HasLeast
