// The app's two pictures. Both are decoration, so screen readers skip them.

pub view Sprig() {
  <svg class="sprig" viewBox="0 0 48 48" aria-hidden="true">
    <path class="stem" d="M4 30C14 24 26 18 40 8M19 22c0 3 1 5 2 7M29 16c2 3 4 5 5 8"/>
    <path class="leaf" d="M12 25C7 19 8 11 12 6c4 6 4 13 0 19Z"/>
    <path class="leaf" d="M23 19c-3-6-1-13 5-17 2 6 0 13-5 17Z"/>
    <path class="leaf" d="M34 12c2-6 7-9 13-9-1 6-7 9-13 9Z"/>
    <ellipse class="green-olive" cx="22" cy="36" rx="6" ry="8" transform="rotate(-10 22 36)"/>
    <ellipse class="black-olive" cx="37" cy="30" rx="5.5" ry="7.5" transform="rotate(-22 37 30)"/>
  </svg>
}

// Panels taste from cobalt blue glasses, which hide the oil's color.
pub view Glass(label: Str) {
  <svg class="glass" viewBox="0 0 64 60" aria-hidden="true">
    <path
      class="bowl"
      d="M15 5h34c1 10 11 19 11 33 0 12-9 19-17 19H21C13 57 4 50 4 38 4 24 14 15 15 5Z"
    />
    <ellipse class="rim" cx="32" cy="5" rx="17" ry="3"/>
    <path class="shine" d="M19 13c-2 6-6 11-8 17"/>
    <text x="32" y="43">{label}</text>
  </svg>
}
