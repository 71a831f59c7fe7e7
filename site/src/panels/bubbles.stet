// The shades' remarks, each above whoever made it.
import ../chatter { Remark }

pub view Bubbles(remarks: [Remark]) {
  for remark in remarks {
    // A bubble slides along its tail toward the middle of the window, so it's never cut off.
    across = F64(remark.spot.x * 100).round()
    <q
      class="bubble misses-{remark.longing.name}"
      style.left="{F64(remark.spot.x * 100)}%"
      style.top="{F64(remark.spot.y * 100)}%"
      style.--tail="{across}%"
    >
      {remark.text}
    </q>
  }
}
