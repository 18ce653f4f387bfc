// The middle of the wheel: a hummingbird in the lit species' color, with its name and a caption.
import ./flock { Bird }

pub view Hub(bird: Bird, caption: Str) {
  <div class="hub" style.--hue={bird.hue}>
    <svg viewBox="0 0 200 190" aria-hidden="true">
      <linearGradient id="coat" x1="0" y1="0" x2="1" y2="1">
        <stop offset="0" stop-color="#6fe8c0"/>
        <stop offset="0.5" stop-color="#1c8f86"/>
        <stop offset="1" stop-color="#27407c"/>
      </linearGradient>
      <path fill="#2b3a58" d="M98 84C94 52 108 24 132 4C138 32 130 64 112 96Z"/>
      <path
        fill="url(#coat)"
        d="M60 69C64 56 80 52 90 60C96 65 98 74 104 82C122 98 132 120 138 138L172 174L149 165L153 188L126 150C104 144 80 128 74 102C72 90 68 82 60 75Z"
      />
      <path
        fill="#8ea3c7"
        d="M102 94C106 56 140 24 194 12C186 46 160 84 120 108C112 108 104 102 102 94Z"
      />
      <path
        fill="none"
        stroke="#4a5d84"
        d="M110 96Q140 48 190 18M113 99Q146 66 181 44M116 102Q142 82 166 66"
      />
      <path fill="#cfd8e6" d="M62 68L4 66L61 76Z"/>
      <path
        class="gorget"
        d="M60 75C72 73 86 76 100 92L91 91L94 101L85 98L84 107L78 101L74 106C72 90 68 82 60 75Z"
      />
      <circle cx="76" cy="66" r="3" fill="#080b14"/>
    </svg>
    <strong>{bird.name}</strong>
    <span>{caption}</span>
  </div>
}
