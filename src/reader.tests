import random
import ./drive { Drive }
import ./fake_drive { FakeDrive }
import ./records { Batch, first_mark, no_records }

const roomy = Layout { pages: 1, log_blocks: 1, record_bytes: 1 << 20 }

// Some records, with the first `in_ring` segments on the drive and the rest in the backlog.
data Sample { texts: List<RecordText>, marks: List<Mark>, backlog: Backlog, drive: FakeDrive }

fn Sample.new(lengths: [Size], in_ring: Size) -> Sample {
  var texts = List<RecordText>(), marks: List<Mark> = [first_mark]
  for n, length in lengths {
    texts.push(List.filled_by(length, i => u8.wrap(n + i)))
    marks.push(marks[n].after(length))
  }

  var backlog = Backlog(no_records), drive = FakeDrive {}
  backlog.add(Batch { texts, span: Span { first: first_mark, next: marks[lengths.size] } })
  count = min(in_ring, backlog.span.next.segment())
  for index in 0..count {
    drive.now.safe[roomy.segment_address(index)] = Frozen.of(backlog.full_segment(index).seal())
  }

  backlog.let_go(count)
  Sample { texts, marks, backlog, drive }
}

// These often end at a segment's end, or just beside it.
fn any_lengths(edit rng: random.Rng) -> List<Size> {
  usual = [0, 1, 40, 1000, 2008, 4016, 4020, 4024, 4080]
  List.filled_by(12, _ => usual[rng.below(usual.size)])
}

test "from any record on, damage costs just those that have bytes in it" (seed: u16) {
  var rng = random.new(seed)
  var sample = Sample(any_lengths(edit rng), in_ring: rng.below(10))
  spoiled = List.filled_by(sample.backlog.from, index => index).filter(_ => rng.chance(0.25))
  for index in spoiled {
    sample.drive.spoil(roomy.segment_address(index), rng.below(4000))
  }

  with Drive = copy sample.drive {
    for from in 0..sample.texts.size {
      var cursor = Cursor(roomy, sample.backlog, from + 1)
      for n in from..sample.texts.size {
        (start, end) = (sample.marks[n].position, sample.marks[n + 1].position)
        is_hit = spoiled.any(index => start < (index + 1) * 4032 and end > index * 4032)
        expect cursor.next(roomy, sample.backlog, [])
          == if is_hit { none } else { some(sample.texts[n]) }
      }
    }
  }
}

test "a segment that can't be read costs just what a spoiled one does" (seed: u16) {
  var rng = random.new(seed)
  sample = Sample(any_lengths(edit rng), in_ring: 10)
  for index in 0..sample.backlog.from {
    var spoiled = copy sample.drive
    spoiled.spoil(roomy.segment_address(index), 0)
    unreadable = FakeDrive { ..sample.drive, unreadable: roomy.segment_address(index) }
    expect sample.read_and_roll(unreadable) == sample.read_and_roll(spoiled)
  }
}

// Every record's text, and what's left of them in half of their room.
fn Sample.read_and_roll(self, take drive: FakeDrive) -> (List<List<u8>?>, Span) {
  with Drive = take drive {
    var cursor = Cursor(roomy, @backlog, 1), reader = Reader()
    texts = @texts.map(_ => cursor.next(roomy, @backlog, []))
    var span = @backlog.span
    while span.cost() > @backlog.span.cost() / 2 {
      span.first = reader.skip(roomy, @backlog, span.first)
    }

    (texts, span)
  }
}

test "finding a record reads few segments, and going on reads each one once" {
  sample = Sample(List.filled(20_000, 40), in_ring: 238)
  from = each(1, 10_000, 19_000)
  with Drive = copy sample.drive {
    var cursor = Cursor(roomy, sample.backlog, from)
    expect cursor.next(roomy, sample.backlog, []) == sample.texts[from - 1]
    to_find = Drive.read.calls.size
    expect to_find <= 10

    for text in sample.texts[from..from + 840] {
      expect cursor.next(roomy, sample.backlog, []) == text
    }

    expect Drive.read.calls.size - to_find == 10
  }
}
