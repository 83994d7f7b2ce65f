// The jars, the sauces and the drinks. grocery.stet says how they're measured.

pub view Jam() {
  <rect x="-29" y="-54" width="58" height="54" rx="12" fill="#d42a52"/>
  <path fill="#fff" d="M-25-68H25L27-58L34-46L20-50L11-44L0-50L-11-44L-20-50L-34-46L-27-58Z"/>
  <path class="flat" fill="#f2788f" d="M-19-66H-11V-49H-19ZM-4-66H4V-52H-4ZM11-66H19V-49H11Z"/>
  <path class="line" d="M-27-58H27"/>
  <Label y={-22} words="JAM"/>
}

pub view Pickles() {
  <rect x="-28" y="-80" width="56" height="80" rx="12" fill="#d6e88f"/>
  for x in [-15, 15, 0] {
    <rect
      class="thin"
      x={x - 7}
      y={if x == 0 { -70 } else { -62 }}
      width="14"
      height="55"
      rx="7"
      fill="#4f9a3c"
    />
  }
  <rect x="-25" y="-90" width="50" height="12" rx="3" fill="#2d6e46"/>
  <Label y={-28} words="DILL"/>
}

pub view Honey() {
  <path fill="#ffb01f" d="M-18-58H18Q36-48 34-24Q32 0 16 0H-16Q-32 0-34-24Q-36-48-18-58Z"/>
  <rect x="-22" y="-68" width="44" height="12" rx="5" fill="#8a5528"/>
  <path class="thin" fill="#fff4cf" d="M0-44L15-36V-19L0-11L-15-19V-36Z"/>
  <ellipse class="thin" cy="-27" rx="8" ry="6" fill="#ffd23e"/>
  <path class="line" d="M-2.5-32V-22M2.5-32V-22"/>
  <path class="shine" d="M-26-26Q-27-40-20-46"/>
}

pub view Olives() {
  <rect x="-20" y="-74" width="40" height="74" rx="9" fill="#eaf3dc"/>
  for (x, y) in [(-8, -11), (8, -13), (-7, -28), (8, -30), (-8, -45), (7, -47), (0, -61)] key y {
    <circle class="thin" cx={x} cy={y} r="7.5" fill="#9aa832"/>
    <circle class="flat" cx={x} cy={y} r="2.5" fill="#e0392f"/>
  }
  <rect x="-19" y="-83" width="38" height="11" rx="3" fill="#3f3a48"/>
}

pub view Beets() {
  <path fill="#7c2466" d="M-22-62H22L32-52V-8Q32 0 24 0H-24Q-32 0-32-8V-52Z"/>
  <rect x="-25" y="-72" width="50" height="11" rx="3" fill="#d5dbe3"/>
  <circle class="thin" cy="-29" r="19" fill="#fff4e4"/>
  <path class="flat" fill="#4db35c" d="M0-33Q-12-38-7-45Q-1-43 0-37Q1-43 7-45Q12-38 0-33Z"/>
  <path class="flat" fill="#a82878" d="M0-13Q-2-18-6-20A8.5 8.5 0 1 1 6-20Q2-18 0-13Z"/>
}

pub view Ketchup() {
  <path fill="#e03127" d="M-9-88H9Q10-66 22-50V-8Q22 0 14 0H-14Q-22 0-22-8V-50Q-10-66-9-88Z"/>
  <rect x="-11" y="-98" width="22" height="12" rx="3" fill="#fff"/>
  <path class="thin" fill="#fff8ec" d="M-16-46H16L12-10H-12Z"/>
  <circle class="flat" cy="-26" r="9" fill="#e03127"/>
  <path class="flat" fill="#35994c" d="M0-31L-7-33L-2-35L0-40L2-35L7-33Z"/>
}

pub view Mustard() {
  <path fill="#ffd21f" d="M-7-76L-2-96H2L7-76Z"/>
  <rect x="-22" y="-68" width="44" height="68" rx="11" fill="#ffd21f"/>
  <rect x="-14" y="-78" width="28" height="11" rx="3" fill="#e8a90c"/>
  <ellipse class="thin" cy="-32" rx="15" ry="19" fill="#fff8ec"/>
  <path fill="none" stroke="#d99a00" stroke-width="4" d="M-5-43L6-38L-6-32L6-26L-5-21"/>
}

pub view Mayo() {
  <path fill="#fff6dc" d="M-17-14Q-30-40-25-68Q-23-82 0-82Q23-82 25-68Q30-40 17-14Z"/>
  <rect x="-19" y="-15" width="38" height="15" rx="3" fill="#2f62c4"/>
  <rect class="flat" x="-21" y="-58" width="42" height="24" rx="8" fill="#2f62c4"/>
  <text y="-42" font-size="11" fill="#fff">"MAYO"</text>
}

pub view Soy() {
  <path fill="#4a2a22" d="M-9-64H9Q10-48 24-22Q32 0 14 0H-14Q-32 0-24-22Q-10-48-9-64Z"/>
  <path fill="#e03127" d="M-12-62V-69L-19-74V-78H19V-74L12-69V-62Z"/>
  <text y="-13" font-size="13" fill="#ffd772">"SOY"</text>
  <path class="shine" d="M-4-54Q-5-44-11-34"/>
}

pub view Chili() {
  <path fill="#ff6f1f" d="M-6-78H6V-60Q16-54 16-44V-6Q16 0 10 0H-10Q-16 0-16-6V-44Q-16-54-6-60Z"/>
  <rect x="-8" y="-92" width="16" height="20" rx="3" fill="#35a653"/>
  <rect class="thin" x="-16" y="-42" width="32" height="32" fill="#3f3a48"/>
  <path
    class="flat"
    fill="#ffc530"
    d="M0-39Q10-28 8-20Q6-14 0-14Q-6-14-8-20Q-9-25-5-30L-3-25Q1-30 0-39Z"
  />
}

pub view Lemonade() {
  <path
    fill-rule="evenodd"
    fill="#dff3f7"
    d="M16-72Q44-76 42-48Q40-24 20-22V-31Q33-33 34-49Q35-66 16-63Z"
  />
  <path fill="#eefafc" d="M-42-86H18Q14-62 22-34Q28 0 10 0H-20Q-38 0-32-34Q-22-68-42-86Z"/>
  <path
    class="thin"
    fill="#ffe95c"
    d="M-28-58H17Q19-44 22-34Q28 0 10 0H-20Q-38 0-32-34Q-29-46-28-58Z"
  />
  <circle cx="-5" cy="-28" r="13" fill="#fffbd1" stroke="#e0b000"/>
  <path fill="none" stroke="#e0b000" stroke-width="1.5" d="M-5-40V-16M-16-34L6-22M6-34L-16-22"/>
}

pub view Juice() {
  <rect x="-19" y="-97" width="38" height="9" fill="#fff"/>
  <path fill="#5cb85f" d="M-19-89H19L25-70H-25Z"/>
  <rect x="-25" y="-70" width="50" height="70" rx="2" fill="#fff8ec"/>
  <path class="flat" fill="#ffc062" d="M-24-20Q-12-27 0-20T24-20V-1H-24Z"/>
  <circle class="thin" cy="-38" r="16" fill="#ff8a1c"/>
  <path class="thin" fill="#35994c" d="M0-53Q3-64 13-62Q11-53 0-53Z"/>
}

pub view Soda() {
  <path fill="#d5dbe3" d="M-17-68H17L21-59V-7L16 0H-16L-21-7V-59Z"/>
  <rect x="-21" y="-59" width="42" height="52" fill="#ee4f9b"/>
  <path class="flat" fill="#fff" d="M-20-42Q-10-48 0-43T20-45V-25Q10-18 0-23T-20-21Z"/>
  <text y="-28.5" font-size="13" fill="#c42672">"POP"</text>
}

pub view Water() {
  <path
    fill="#b5e6fa"
    d="M-7-88H7Q20-80 20-66V-58L17-53L20-48V-7Q20 0 13 0H-13Q-20 0-20-7V-48L-17-53L-20-58V-66Q-20-80-7-88Z"
  />
  <rect x="-9" y="-98" width="18" height="10" rx="2" fill="#1f9bd8"/>
  <rect class="thin" x="-20" y="-43" width="40" height="28" fill="#1f9bd8"/>
  <path class="flat" fill="#fff" d="M0-40Q7-31 7-26A7 7 0 0 1-7-26Q-7-31 0-40Z"/>
  <path class="shine" d="M-12-63Q-12-73-6-78"/>
}

pub view Fizz() {
  <path
    fill="#1f6b48"
    d="M-6-86H6Q6-66 15-55Q19-50 19-42V-5Q19 0 14 0H-14Q-19 0-19-5V-42Q-19-50-15-55Q-6-66-6-86Z"
  />
  <path fill="#f2c14e" d="M-6-88Q-11-99 0-99Q11-99 6-88Q6-72 11-62L0-55L-11-62Q-6-72-6-88Z"/>
  <rect class="thin" x="-19" y="-38" width="38" height="27" fill="#fff4cf"/>
  <path class="flat" fill="#d9a21b" d="M0-35L3-28L10-25L3-22L0-14L-3-22L-10-25L-3-28Z"/>
}

view Label(y: Int, words: Str) {
  <rect class="thin" x="-21" y={y - 11} width="42" height="22" rx="6" fill="#fff8ec"/>
  <text y={y + 4} font-size="12" fill="#33283a">{words}</text>
}
