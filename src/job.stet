// A piece of each trace, covering about the same stretch of time, to be read and parsed by one
// core.
import ./batch { Batch }
import ./block { Scratch }
import ./columns { Columns }
import ./input { Input }
import ./lines { Lines }
import ./splitter { Piece }
import ./window { Window }

// A batch has spare rows in front, for its heap's backlog. It gets enough for the backlog as it was
// when the piece was planned, and one more for this many bytes of text.
const bytes_per_spare_row = 1024

// A Job is used again and again, to keep its memory.
pub type Job {
  pub pieces: List<Piece?>,  // for each heap, as are the batches
  pub batches: List<Batch>,
  pub columns: Columns,    // for all the batches, one after another
  pub free_row: Size = 0,  // the first after them
  lines: Lines,
  scratch: Scratch = Scratch(),
}

// It can grow past this many bytes of text, but that leaves garbage behind.
pub fn Job.new(heap_count: Size, usual_bytes: Size) -> Job {
  Job {
    pieces: List.filled_by(heap_count, _ => none),
    batches: List.filled(heap_count, Batch()),
    columns: Columns.with_capacity(usual_bytes / 8),
    lines: Lines.with_capacity(usual_bytes),
  }
}

pub fn Job.parse(edit self, inputs: [Input]) {
  @free_row = 0
  for heap, planned in @pieces {
    piece = planned else continue
    if piece.lines is none { inputs[heap].read_lines(edit @lines, piece.from, piece.to) }
    edit batch = @batches[heap]
    spare_rows = piece.backlog_count + (piece.to - piece.from) / bytes_per_spare_row
    batch.parse(piece.lines else @lines, edit @columns, @free_row + spare_rows, edit @scratch)
    @free_row = batch.run.last + 1
  }
}

// Moves batches along, in the rare case that some haven't this many spare rows in front.
pub fn Job.make_room(edit self, spare_rows: [Size]) {
  var moves = List<(Size, Size)>(), free_row: Size = 0
  for heap, batch in @batches {
    if batch.run.count() == 0 { continue }
    before = max(batch.run.before, free_row + spare_rows[heap])
    if before > batch.run.before { moves.push((heap, before)) }
    free_row = before + batch.run.count() + 1
  }

  @free_row = free_row
  for (heap, before) in reverse moves {
    edit run = @batches[heap].run
    @columns.move_rows(to: before, from: run.before, count: run.count() + 1)
    (run.before, run.last) = (before, before + run.count())
  }
}

// The events to play, once the job has been lined up with those before it.
pub fn Job.windows(self) -> List<Window> { @batches.map(batch => batch.run.window(@columns)) }
