// The drawing properties that a stylesheet can set.

// Properties are always printed in this order, so that deleting a declaration can't reorder them.
pub table Property | word: Str {
  visible          | "visible"
  z_index          | "z-index"
  color            | "color"
  width            | "width"
  opacity          | "opacity"
  dash             | "dash"
  cap              | "cap"
  casing_color     | "casing-color"
  casing_width     | "casing-width"
  fill             | "fill"
  icon             | "icon"
  label_color      | "label-color"
  label_size       | "label-size"
}
