// A heading in front of a mountain range, with a path from hut to hut.
pub view Panorama(children: view()) {
  <div class="panorama">
    <hgroup>children()</hgroup>
    <svg viewBox="0 0 1200 200" preserveAspectRatio="xMaxYMax slice" aria-hidden="true">
      <path
        class="far"
        d="M0 200V160L120 135 230 155 360 125 470 145 610 70 690 110 820 15 910 85 1010 35 1110 95 1200 60V200Z"
      />
      <path
        class="snow"
        d="M820 15 779 45 804 41 818 56 834 40 856 43ZM1010 35 974 53 998 54 1012 65 1022 53 1043 55Z"
      />
      <path
        class="middle"
        d="M0 200V178L170 160 330 178 520 150 640 135 740 150 880 100 980 135 1100 115 1200 135V200Z"
      />
      <path class="near" d="M0 200V190Q200 172 420 188T820 180 1200 170V200Z"/>
      <path class="trail" d="M470 190Q560 175 640 140 740 185 880 106 980 170 1100 120"/>
      for (x, y) in [(640, 138), (880, 104), (1100, 118)] key x {
        <g transform="translate({x} {y})">
          <path class="snow" d="M-10 2V-11H10V2Z"/>
          <path class="roof" d="M-14-10 0-22 14-10ZM-2 2V-6H3V2Z"/>
        </g>
      }
    </svg>
  </div>
}
