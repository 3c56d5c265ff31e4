// Cells, and the sizes of the rectangles that hold them.

// This keeps the number of every cell in a patch and its margin within 32 bits.
pub const max_side = 32_767

pub type Side = Int where 1 <= it <= max_side

// Columns count rightward from 0, and rows count downward from 0.
pub data Cell { x: Int, y: Int }

pub Cell is Shown {
  fn text(self) -> Text { "{@x},{@y}" }
}
