import system { FakeDisk }
import ./patch { Patch, Source, id_of }

with Fs, Disk, FileInfo, FileControl = FakeDisk.new()

const new_contents = "efghabc!ijkl\0\0"

// Swaps the first two pages, leaves the third, and adds a short one.
fn swap_and_grow() -> Schedule {
  steps: List<Step> = [
    Step { page: 0, pieces: [:copied(Source { page: 1, offset: 0, size: 4 })] },
    Step { page: 1, pieces: [:copied(Source { page: 0, offset: 0, size: 3 }), :fresh(['!'])] },
    Step { page: 3, pieces: [:zeros(2)] },
  ]

  old_file = id_of("abcdefghijkl")
  Schedule(Patch { page_size: 4, room: 2, old_file, new_file: id_of(new_contents), steps })
}

fn forecast_of(contents: [u8], built: Size, held: [NewPage]) -> ContentId {
  Fs.files["db"] = contents
  forecast(io.open("db"), swap_and_grow(), built, held)
}

test "the forecast is the new file at every stage" {
  first = NewPage { number: 0, contents: "efgh".bytes }
  second = NewPage { number: 1, contents: "abc!".bytes }
  expect forecast_of("abcdefghijkl", 0, []) == id_of(new_contents)
  expect forecast_of("abcdefghijkl\0\0", 1, [first]) == id_of(new_contents)
  expect forecast_of("ef??????ijkl\0\0", 2, [first, second]) == id_of(new_contents)
  expect forecast_of(new_contents, 3, []) == id_of(new_contents)
}

test "the forecast shows a source, a kept page or a written page that's wrong" {
  expect forecast_of("Abcdefghijkl", 0, []) == id_of("efghAbc!ijkl\0\0")
  expect forecast_of("abcdefghIjkl", 0, []) == id_of("efghabc!Ijkl\0\0")
  expect forecast_of("Efghabc!ijkl\0\0", 2, []) == id_of("Efghabc!ijkl\0\0")
}
