// The part of the margin beside one line of the form, with its segments of the skip arrows.
import ../paper/arrows { Place, Segment }
import ../rules/form { Stop }
import ../trace/standing { is_followed }

pub view Margin(segments: [Segment], lanes: Size, place: Place, taken: Map<Stop, Place>) {
  <div class="margin" style.width="{min(lanes, 8) * 12 + 12}px" aria-hidden="true">
    for i, segment in segments key i {
      <span
        class="{segment.shape.name}"
        class.followed={is_followed(segment, place, taken)}
        style.width="{(segment.lane + 2) * 100 / (lanes + 1)}%"
      ></span>
    }
  </div>
}
