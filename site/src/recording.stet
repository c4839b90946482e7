// When the heat was on in a round. That's all that it takes to play the round again.
import json { Json }
import ./arm { Arm }
import ./stretch { Stretch }

// A run of ticks, counted from the start of the round. It leaves out `to`.
pub data Span { from: Size, to: Size }
pub Span is Json

pub type Recording { pub readonly spans: List<Span> = [] }
  claim every span in @spans { span.from < span.to }
  claim every i in 1..@spans.size { @spans[i - 1].to <= @spans[i].from }

pub Recording is Json

pub fn Recording.new() -> Recording { Recording {} }

pub spec fn Recording.covers(self, tick: Int) -> Bool {
  any span in @spans { span.from <= tick < span.to }
}

pub spec fn Recording.ends_by(self, tick: Int) -> Bool {
  every span in @spans { span.to <= tick }
}

pub proof fn has_first_press(recording: Recording) {
  claim if recording.spans.size > 0 { recording.covers(recording.spans[0].from) }
}

pub fn Recording.is_on(self, tick: Int) -> Bool {
  claim result == @covers(tick)

  next = @spans.get(@spans.partition_point(span => span.to <= tick)) else return false
  next.from <= tick
}

// The start of the swing that had the first press.
pub fn Recording.start(self, swing_ticks: Int) -> Size {
  require swing_ticks > 0
  claim result % swing_ticks == 0 and every tick in 0..result { not @covers(tick) }
  claim if @spans.first() is some(first) { first.from < result + swing_ticks }

  first = @spans.first() else return 0
  first.from / swing_ticks * swing_ticks
}

// Notes that the heat was on for this tick.
pub fn Recording.add(edit self, tick: Size) {
  proved require @ends_by(tick)
  claim @ends_by(tick + 1)
  claim every other: Int {
    @covers(other) == (other == tick or (old self).covers(other))
  }

  if @spans.last()?.to == tick {
    @spans[@spans.size - 1].to += 1
  } else {
    @spans.push(Span { from: tick, to: tick + 1 })
  }
}

// Forgets this tick and all that came after it.
pub fn Recording.forget_from(edit self, tick: Size) {
  claim @ends_by(tick)
  claim every other: Int {
    @covers(other) == (other < tick and (old self).covers(other))
  }

  @spans =
    @spans.filter(span => span.from < tick).map(span => Span { ..span, to: min(span.to, tick) })
}

// Where the heat was on during the trip, there and back, that has brought the arm to where it is.
pub fn Recording.recent_heat(self, arm: Arm) -> List<Stretch> {
  since = arm.ticks - 2 * arm.swing_ticks
  @spans[@spans.partition_point(span => span.to <= since)..].map(span => {
    start = max(span.from, since)
    from = Arm { ..arm, ticks: start }.phase()
    Stretch { from, to: from + F64(span.to - start) / F64(arm.swing_ticks) }
  })
}
