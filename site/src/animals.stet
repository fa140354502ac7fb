// Drawings of the sheep. Each stands on the origin and faces right.
import math { tau }
import ./ewe { Face }
import ./measures { ewe_middle, lamb_face, lamb_patch }
import ./notes { Scented }
import ./scent { Scent }

pub type EwePose = standing | lying | licking | nudging | grazing
pub type LambPose = standing | sucking | nudged | bleating | skipping

const ewe_fleece = fleece(50.0, 29.0, 15)
const lamb_fleece = fleece(17.0, 10.5, 10)
const topknot = fleece(10.0, 5.0, 6)

// The outline of an ellipse with scalloped edges.
pub fn fleece(half_width: F64, half_height: F64, curls: Int) -> Text {
  radius = ((half_width + half_height) / F64(curls) * 2.1).to_fixed(1)
  var path = "M {half_width} 0"
  for curl in 1..=curls {
    angle = F64(curl) / F64(curls) * tau
    (x, y) = (half_width * angle.cos(), half_height * angle.sin())
    path.add(" A {radius} {radius} 0 0 1 {x.to_fixed(1)} {y.to_fixed(1)}")
  }

  path
}

// `fullness` is how full her udder is, from 0 to 1.
pub view EweFigure(face: Face, scent: Scent, pose: EwePose, fullness: F64) {
  <Scented scent={scent}>
    <g class="sheep ewe face-{face.name} is-{pose.name}">
      <ellipse class="shadow" cx="2" rx="58" ry="9"/>
      <path class="legs" d="M -34 -24 v 22 M -23 -24 v 24 M 20 -24 v 22 M 31 -24 v 24"/>
      <ellipse class="udder" cx="-9" cy="-15" rx={7.0 + fullness * 5.0} ry={5.0 + fullness * 6.0}/>
      <g class="body">
        <ellipse class="wool" cx="-55" cy="-42" rx="6" ry="11" transform="rotate(20 -55 -42)"/>
        <path class="wool" d={ewe_fleece} transform="translate({ewe_middle.x} {ewe_middle.y})"/>
        <path class="curls" d="M -38 -36 q 4 7 11 4 M -4 -26 q 6 5 12 0 M 14 -56 q 7 -3 10 4"/>
        <path class="mark" d={lamb_fleece} transform="translate(-12 -52) rotate(-8) scale(1.15)"/>
        <g transform="translate(48 -60)"><g class="head"><Head/></g></g>
      </g>
    </g>
  </Scented>
}

pub view LambFigure(face: Face, scent: Scent, pose: LambPose, wears_straw: Bool = false) {
  <Scented scent={scent}>
    <g class="sheep lamb face-{face.name} is-{pose.name}">
      <ellipse class="shadow" cx="1" rx="22" ry="4.5"/>
      <g class="body">
        <path class="legs" d="M -12 -13 v 12 M -6 -13 v 13 M 6 -13 v 12 M 12 -13 v 13"/>
        <g transform="translate(-17 -24)"><ellipse class="wool tail" cy="5" rx="3" ry="7"/></g>
        <path class="wool" d={lamb_fleece} transform="translate(0 -21)"/>
        <path
          class="mark"
          d={topknot}
          transform="translate({lamb_patch.x} {lamb_patch.y}) scale(1.05 1.2)"
        />
        if wears_straw {
          <path class="straw" d="M -17 -33 l 13 7 M -9 -36 l 3 12 M 3 -35 l -9 8 M -18 -17 l 14 3"/>
        }
        <g transform="translate({lamb_face.x} {lamb_face.y}) scale(0.6 0.54)">
          <g class="head"><Head/></g>
        </g>
      </g>
    </g>
  </Scented>
}

view Head() {
  <ellipse class="skin" cx="-20" cy="-5" rx="11" ry="5" transform="rotate(-18 -20 -5)"/>
  <ellipse class="skin" cx="20" cy="-5" rx="11" ry="5" transform="rotate(18 20 -5)"/>
  <path class="inner-ear" d="M -26 -3 l 9 -3 M 26 -3 l -9 -3"/>
  <path class="skin" d="M -14 -6 C -14 -21 14 -21 14 -6 C 14 6 10 20 0 20 C -10 20 -14 6 -14 -6"/>
  <path class="speckles" d="M -9 6 h 1 M 8 4 h 2 M 1 -6 h 1 M 6 12 h 0.5 M -21 -7 h 1 M 22 -6 h 1"/>
  <path class="wool" d={topknot} transform="translate(0 -16)"/>
  <path class="eye-whites" d="M -6 -1 v 0.5 M 6.5 -1 v 0.5"/>
  <path class="eyes" d="M -5.6 -0.7 v 0.5 M 6.9 -0.7 v 0.5"/>
  <path class="lids" d="M -9 -1 q 3 3 6 0 M 3.5 -1 q 3 3 6 0"/>
  <path class="nose" d="M -3 10 l 3.3 3 l 3.3 -3 M 0.3 13 v 3"/>
}
