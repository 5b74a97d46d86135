// The values that a selection allows for one part, as stretches of their bytes' order.
//
// The bytes that are looked up here are a key's, from that part to its end. What follows the field
// makes no difference, since no field's bytes are the start of another's.
import ./tree/tree { Cut, Direction }

data Span { start: Cut, end: Cut }

// The spans are in ascending order.
pub type Spans { spans: List<Span> }

const very_start = Cut { prefix: [], side: :before }
const very_end = Cut { prefix: [], side: :after }

// Holds what's between two cuts, which is nothing if they cross.
pub fn Spans.between(take start: Cut, take end: Cut) -> Spans {
  Spans { spans: [Span { start, end }] }
}

// Holds what starts with any of these. None may be the start of a different one.
pub fn Spans.around(take prefixes: List<List<u8>>) -> Spans {
  prefixes.sort()
  spans = prefixes.map(prefix => Span {
    start: Cut { prefix, side: :before },
    end: Cut { prefix, side: :after },
  })

  Spans { spans }
}

// Returns none if a span holds these bytes. Otherwise it's the cut that a walk has to reach before
// one can hold any more.
pub fn Spans.cut_to_reach(self, bytes: [u8], direction: Direction) -> read Cut? {
  from self

  at = @spans.partition_point(span => span.end.is_before(bytes))
  if at < @spans.size and @spans[at].start.is_before(bytes) { return none }

  match direction {
    :forwards => if at < @spans.size { @spans[at].start } else { very_end }
    :backwards => if at > 0 { @spans[at - 1].end } else { very_start }
  }
}
