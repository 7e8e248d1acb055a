// The people. Each color has its own hat and badge, for anyone who can't tell the colors apart.
import ../rules/crowd { Color, Guest }

const skin_tones = 5

// A badge is centered on the origin.
pub table badge_shape(color: Color) -> Literal {
  :blue => "M-7 0a7 7 0 1 0 14 0a7 7 0 1 0-14 0"
  :gold => "M0-9 8 0 0 9-8 0Z"
  :rose => "M0-8 8.5 7H-8.500Z"
  :mint => "M-6.5-6.500h13v13h-13Z"
}

table hat_shape(color: Color) -> Literal {
  :blue => "M-20-88h5a15 16 0 0 1 30 0h5v4h-40Z"
  :gold => "M-27-84q6-6 14-6l3-12h20l3 12q8 0 14 6Z"
  :rose => "M-16-85 2-116 16-85Z"
  :mint => "M-19-88h7l-2-22h28l-2 22h7v4h-38Z"
}

const coat_shape = "M-21-15c0-30 4-49 21-49s21 19 21 49Z"

// A figure stands on the origin.
pub view Figure(guest: Guest) {
  <path class="legs" d="M-7-16V-2h4M8-16V-2h4"/>
  <path class="cloth" d={coat_shape}/>
  <path class="badge-mark" d={badge_shape(guest.color)} transform="translate(0 -38)"/>
  <circle class="skin-{guest.ticket * 3 % skin_tones}" cy="-76" r="14"/>
  <path class="eyes" d="M0-77v1M8-77v1"/>
  <path class="cloth" d={hat_shape(guest.color)}/>
}

// The outline of someone who isn't there yet.
pub view Outline() {
  <path class="outline" d="{coat_shape}M-13-78a13 13 0 1 0 26 0a13 13 0 1 0-26 0"/>
}
