// The lettering that's laid over the picture.
import shading { Vec2, vec2 }
import ../motion/sacks { sacks }
import ./session
import ./words

pub view Labels() {
  for k, sack in sacks key k {
    <Placed at={sack.mouth() + vec2(0, 66)}>
      <span class="sack-label">
        {words.sack_label(sack)}
        if sack is :pure(spice) {
          <small><b>"{spice.carats}"</b>" a grain"</small>
        } else {
          <small>"mixed"</small>
        }
      </span>
    </Placed>
  }
  for label in session.weight_labels key label.text {
    <Placed at={label.at}><span class="stamp">{label.text}</span></Placed>
  }
  if session.pointer_tag is some(tag) {
    at = tag.at + vec2(-20, -34)
    <span class="tag" aria-hidden="true" style.--x="{F64(at.x)}" style.--y="{F64(at.y)}">
      {tag.text}
    </span>
  }
}

view Placed(at: Vec2, children: view()) {
  <div class="placed" style.left="{F64(at.x) / 14.4}%" style.top="{F64(at.y) / 9.0}%">
    children()
  </div>
}
