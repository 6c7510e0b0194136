// Loading indicators without flicker. Decides when the nested parts of a screen show old content,
// placeholders, spinners or results.

pub module

import ./src/layout

pub type Wait = layout.Wait

pub type Region = layout.Region
pub type Timing = layout.Timing
pub type LayoutError = layout.LayoutError
