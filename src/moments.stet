// A set of moments in a phrase, which takes no more room when its spans are long.
import ./beats { Span, Ticks }

pub type Moments { pub readonly spans: List<Span> }
  claim are_apart(@spans)

// The spans are in order, and no two touch.
pub spec fn are_apart(spans: [Span]) -> Bool {
  every later in 0..spans.size {
    every earlier in 0..later { spans[earlier].end < spans[later].start }
  }
}

// Whether any of the spans has a moment from `from` up to `to`.
pub spec fn meets(spans: [Span], from: Int, to: Int) -> Bool {
  any span in spans { span.start < to and from < span.end }
}

pub spec fn Moments.has(self, moment: Int) -> Bool { meets(@spans, moment, moment + 1) }

// Some span is met just when one of the moments is in the set.
pub proof fn meets_a_moment(set: Moments, from: Int, to: Int) {
  require from < to
  claim meets(set.spans, from, to) == any moment in from..to { set.has(moment) }

  prove every span in set.spans {
    if span.start < to and from < span.end { set.has(max(from, span.start)) }
  }
}

// Returns the moments at which something that takes `length` could start, and lie between `from`
// and `to` without meeting any of the spans. Those may overlap, and be in any order.
pub fn Moments.clear_of(take spans: List<Span>, length: Int, from: Ticks, to: Ticks) -> Moments {
  proved require length > 0
  claim every start: Int {
    result.has(start)
      == (from <= start and start + length <= to and not meets(old spans, start, start + length))
  }

  spans.sort_by_int(span => span.start)
  var clear = List<Span>(), start = from
  for at, span in spans {
    invariant from <= start and are_apart(clear) and clear.size <= start
    invariant every earlier in clear { earlier.end < start }
    invariant every earlier in spans[..at] { earlier.end <= start }
    invariant every moment in from..start {
      meets(clear, moment, moment + 1)
        == (moment + length <= to and not meets(spans, moment, moment + length))
    }

    end = min(span.start, to) - length + 1
    if start < end { clear.push(Span { start, end }) }
    start = max(start, span.end)
  }

  if length <= to - start { clear.push(Span { start, end: to - length + 1 }) }
  Moments { spans: clear }
}

// Returns the span that has the moment, or else the first one after it.
pub fn Moments.span_from(self, moment: Int) -> Span? {
  claim match result {
    some(span) => moment < span.end
      and every other in moment..span.end { @has(other) == (span.start <= other) }
    none => every other: Int { other < moment or not @has(other) }
  }

  // With no rests or holds there is just one span, and the searches ask very often.
  if @spans.first() is some(first) and moment < first.end { return first }
  @spans.get(@spans.partition_point(span => span.end <= moment))
}

pub fn Moments.first_from(self, moment: Int) -> Ticks? {
  claim result is none or (result is some(first) and moment <= first and @has(first))
  claim every other: Int {
    if moment <= other and @has(other) { result is some(first) and first <= other }
  }

  max(moment, (try @span_from(moment)).start)
}

pub fn Moments.last_before(self, moment: Int) -> Ticks? {
  claim result is none or (result is some(last) and last < moment and @has(last))
  claim every other: Int {
    if other < moment and @has(other) { result is some(last) and other <= last }
  }

  if @spans.last() is some(last) and last.start < moment { return min(moment, last.end) - 1 }
  span = try @spans.get(@spans.partition_point(each => each.start < moment) - 1)
  min(moment, span.end) - 1
}

pub fn Moments.includes(self, moment: Int) -> Bool {
  claim result == @has(moment)

  @first_from(moment) == moment
}
