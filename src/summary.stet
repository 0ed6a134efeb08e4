// Describes a file, a patch, its progress or an inventory for a person.
import codec
import ./inventory { Inventory }
import ./patch { ContentId }
import ./progress { Record }
import ./schedule { Schedule }

pub fn of_file(file: ContentId) -> Text {
  "{file.size.with_commas()} bytes, SHA-256 {codec.hex(file.sha256)}"
}

pub fn of_patch(schedule: Schedule, size: Size) -> Text {
  patch = schedule.patch
  var copied = 0, zeros = 0, fresh = 0
  for step in patch.steps {
    for piece in step.pieces {
      match piece {
        :copied(_) => copied += piece.size()
        :zeros(_) => zeros += piece.size()
        :fresh(_) => fresh += piece.size()
      }
    }
  }

  pages = patch.new_file.size.ceil_div(patch.page_size)
  scratch = schedule.scratch_size()
  """
    from     {of_file(patch.old_file)}
    to       {of_file(patch.new_file)}
    pages    {patch.steps.size.with_commas()} of {pages.with_commas()} change, at {patch.page_size.with_commas()} bytes each
    bytes    {copied.with_commas()} copied, {zeros.with_commas()} zeros, {fresh.with_commas()} sent
    scratch  {scratch.with_commas()} bytes, with up to {schedule.most_waiting.with_noun("page", "pages")} waiting
    patch    {size.with_commas()} bytes
    """
}

pub fn of_progress(record: Record) -> Text {
  "{record.built.with_commas()} of {record.step_count.with_noun("page", "pages")} built"
}

pub fn of_inventory(inventory: Inventory) -> Text {
  """
    file     {of_file(inventory.file)}
    pages    {inventory.page_count().with_commas()}, at {inventory.page_size.with_commas()} bytes each
    """
}

pub fn of_unknown(count: Size, on_board: Inventory) -> Text {
  "unknown  {count.with_commas()} of {on_board.page_count().with_commas()} on board"
}
