// Where a clip lands when it's dragged along the timeline.
import ./clips { ClipId }
import ./timeline { Timeline }
import ./times { Tenths }

// `position` is as for Lesson.move_clip, and `time` is where to mark that on the chart.
pub data Landing { position: Size, time: Tenths }

// A clip lands after each other clip whose middle it has passed.
pub fn landing_at(timeline: Timeline, held: ClipId, time: Tenths) -> Landing {
  others = timeline.blocks.filter_map(block => {
    if block.kind is :clip(clip) and clip.id != held { block.span } else { none }
  })

  position = others.count(span => span.start + span.length() / 2 < time)
  Landing { position, time: others.get(position)?.start else timeline.end }
}
