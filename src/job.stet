// A piece of each trace, covering about the same stretch of time, to be read and parsed by one
// core.
import ./batch { Batch }
import ./feed { Piece }
import ./input { Input }
import ./lines { Lines }
import ./window { Window }

// Both lists have an item for each heap. A Job is used again and again, to keep its memory.
pub type Job { pub pieces: List<Piece?>, pub batches: List<Batch>, lines: Lines = Lines() }

pub fn Job.new(heap_count: Size) -> Job {
  Job { pieces: List.filled_by(heap_count, _ => none), batches: List.filled(heap_count, Batch()) }
}

pub fn Job.parse(edit self, inputs: [Input]) {
  for heap, planned in @pieces {
    piece = planned else continue
    if piece.lines is some(lines) {
      @batches[heap].parse(lines)
    } else {
      inputs[heap].read_lines(edit @lines, piece.from, piece.to)
      @batches[heap].parse(@lines)
    }
  }
}

// The events to play, once the job has been lined up with those before it.
pub fn Job.windows(self) -> List<Window> { @batches.map(batch => batch.run.window()) }
