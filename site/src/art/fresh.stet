// The dairy, the fruit and veg, and the leftovers. grocery.stet says how they're measured.

pub view Milk() {
  <path
    fill="#fff"
    fill-rule="evenodd"
    d="M-32-7V-58L-24-80V-86H-2V-80L26-68Q34-64 34-55V-7Q34 0 27 0H-25Q-32 0-32-7ZM12-60Q12-64 16-62L22-59Q24-58 24-55V-42Q24-38 20-38H16Q12-38 12-42Z"
  />
  <rect x="-27" y="-97" width="28" height="12" rx="3" fill="#3d7fe0"/>
  <path fill="#8cc4ff" d="M-32-30H34V-10H-32Z"/>
  <path
    class="flat"
    fill="#33283a"
    d="M-31-54Q-16-58-17-46Q-19-36-31-39ZM-10-44Q-2-50 2-42Q2-35-5-35Q-11-37-10-44Z"
  />
  <path class="shine" d="M-22-20Q-15-25-8-20T6-20T22-20"/>
}

pub view Cheese() {
  <path fill="#ffe27a" d="M-42-26L14-62Q36-60 42-46Z"/>
  <path fill="#ffc530" d="M-42-26L42-46V0H-42Z"/>
  <g class="flat" fill="#e2921a">
    <circle cx="24" cy="-25" r="8"/>
    <circle cx="0" cy="-12" r="5"/>
    <circle cx="-24" cy="-16" r="4.5"/>
    <circle cx="33" cy="-8" r="3"/>
    <ellipse cx="16" cy="-51" rx="7" ry="3"/>
  </g>
}

pub view Butter() {
  <path fill="#fff3b0" d="M-32-36L-24-48H24L32-36Z"/>
  <rect x="-32" y="-36" width="64" height="28" fill="#ffe680"/>
  <rect x="-24" y="-30" width="48" height="16" rx="8" fill="#3d7fe0" class="flat"/>
  <text y="-18.5" font-size="9.5" fill="#fff">"BUTTER"</text>
  <path fill="#a9d3f5" d="M-43-10H43Q40 0 30 0H-30Q-40 0-43-10Z"/>
}

pub view Yogurt() {
  <path fill="#fff" d="M-27-52H27L21 0H-21Z"/>
  <path fill="#c9b2f5" d="M-25.5-40H25.5L22.5-12H-22.5Z"/>
  <rect x="-32" y="-60" width="64" height="9" rx="4" fill="#7d5bd0"/>
  <g class="thin" fill="#4a3fa8">
    <circle cx="-6" cy="-23" r="5.5"/>
    <circle cx="6" cy="-23" r="5.5"/>
    <circle cy="-30" r="5.5"/>
  </g>
}

pub view Eggs() {
  <path fill="#9fb7ab" d="M-40-24L-36-62H36L40-24Z"/>
  for x in [-26, 0, 26] {
    <ellipse cx={x} cy="-33" rx="12" ry="16" fill={if x == 0 { "#fff8ec" } else { "#efc294" }}/>
  }
  <path fill="#c4d8cc" d="M-43-26H43L36 0H18L13-10L8 0H-8L-13-10L-18 0H-36Z"/>
}

pub view Carrot() {
  <path
    fill="#4db35c"
    d="M14-52Q2-78 12-94Q26-80 22-62Q28-84 42-84Q42-66 28-54Q38-60 43-52Q34-42 22-46Z"
  />
  <path fill="#ff8a2a" d="M-40-1Q-24-38 0-58Q12-66 24-54Q34-42 24-32Q0-10-40-1Z"/>
  <path class="line" d="M-6-52L3-42M-20-34L-13-27M4-17L-2-24M17-27L11-34"/>
}

pub view Eggplant() {
  <path fill="#7742a8" d="M12-70Q6-48-18-44Q-42-40-41-20Q-38 2-8 0Q40-6 38-64Z"/>
  <path fill="#5cb85f" d="M8-62Q10-80 24-80L27-92L35-90L32-79Q44-72 41-56L31-64L24-54L19-66Z"/>
  <path class="shine" d="M-32-20Q-30-33-16-35"/>
}

pub view Broccoli() {
  <path fill="#b5df7e" d="M-11 0Q-8-22-24-42H24Q8-22 11 0Z"/>
  <path class="line" d="M0-20L-8-38M0-20L8-38"/>
  <path
    fill="#35994c"
    d="M-26-34A15 15 0 0 1-30-63A16 16 0 0 1-14-78A17 17 0 0 1 14-78A16 16 0 0 1 30-63A15 15 0 0 1 26-34Q18-32 12-39Q0-30-12-39Q-18-32-26-34Z"
  />
  <path class="shine" d="M-22-62Q-19-69-12-68M-4-76Q2-79 7-75"/>
}

pub view Apple() {
  <path class="line" d="M0-52Q-1-64-5-71"/>
  <path fill="#e8413c" d="M0-52Q30-68 32-32Q30-4 12 0Q6 1 0-3Q-6 1-12 0Q-30-4-32-32Q-30-68 0-52Z"/>
  <path fill="#5cb85f" d="M0-60Q4-75 20-73Q17-59 0-60Z"/>
  <path class="shine" d="M-23-32Q-23-45-14-47"/>
}

pub view Melon() {
  <path fill="#35994c" d="M0-76L42-14Q0 14-42-14Z"/>
  <path fill="#f1fbd9" class="thin" d="M0-76L37-21Q0 4-37-21Z"/>
  <path fill="#ff5e6e" d="M0-76L34-26Q0-4-34-26Z"/>
  for (x, y) in [(0, -52), (-9, -38), (9, -38), (-18, -28), (0, -25), (18, -28)] key (x, y) {
    <ellipse class="flat" cx={x} cy={y} rx="2" ry="3.2" fill="#33283a"/>
  }
}

pub view Fish() {
  <Plate/>
  <path fill="#3f8fbf" d="M-12-50Q0-68 14-60L10-42ZM22-30L42-52Q36-30 42-12Z"/>
  <path fill="#7cc4e6" d="M-43-30Q-14-72 27-30Q-10 10-43-30Z"/>
  <path class="line" d="M-19-45Q-11-31-19-15M-2-38Q3-31-2-24M8-36Q12-31 8-26"/>
  <circle class="thin" cx="-28" cy="-33" r="3.5" fill="#fff"/>
}

pub view Cake() {
  <Plate/>
  <path fill="#7a4630" d="M-36-38L34-50V-8H-36Z"/>
  <path class="flat" fill="#fff1dc" d="M-35-30L33-39V-33L-35-26ZM-35-19L33-24V-18L-35-15Z"/>
  <path fill="#ff9fc0" d="M-38-38L12-64Q34-64 38-52V-8H30V-48Z"/>
  <path class="line" d="M17-72Q19-84 27-87"/>
  <circle cx="16" cy="-66" r="8" fill="#d9243f"/>
}

pub view Chicken() {
  <Plate/>
  <path fill="#d9853b" d="M-36-8Q-44-52-8-54Q30-52 32-8Z"/>
  <path fill="#fff8ec" d="M14-44L26-60Q20-68 28-71Q34-72 35-66Q43-66 42-59Q39-52 32-55L21-38Z"/>
  <path fill="#eba552" d="M-10-22Q-12-42 18-48L25-40Q22-12 2-13Q-8-14-10-22Z"/>
  <path class="shine" d="M-29-28Q-26-43-13-46"/>
}

pub view Noodles() {
  <path class="line" d="M-6-60L-18-96M6-60L18-96"/>
  <path fill="#f7cf6b" d="M-26-56Q-24-74-10-70Q0-80 10-70Q24-74 26-56Z"/>
  <path fill="#f3e9dc" d="M-30-56L-42-66L-43-48L-28-40ZM30-56L42-66L43-48L28-40Z"/>
  <path fill="#fff" d="M-31-58H31L23 0H-23Z"/>
  <path
    class="flat"
    fill="#d9343c"
    d="M0-50L13-38H5V-34L17-27H7V-22L19-15H8V-8H-8V-15H-19L-7-22V-27H-17L-5-34V-38H-13Z"
  />
}

pub view Flan() {
  <Plate/>
  <path fill="#ffdf8a" d="M-33-8L-23-50H23L33-8Z"/>
  <path
    fill="#a5541f"
    d="M-26-38L-23-52Q0-60 23-52L26-38Q20-30 14-39Q7-26 0-38Q-7-26-14-39Q-20-30-26-38Z"
  />
  <path fill="#fff" d="M-11-55Q-14-66-4-67L0-75L4-67Q14-66 11-55Z"/>
}

view Plate() {
  <path fill="#f4f7fb" d="M-43-9H43Q38 0 26 0H-26Q-38 0-43-9Z"/>
}
