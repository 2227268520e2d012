// A trip's huts, drawn at their altitudes.
import ../../share/hiking { Hut, Walk, find_hut, hut_name }
import ./dates
import ./trail { Trail }

// These are in the drawing's own units, where y grows downward.
const night_width = 200
const height = 170
const highest_y = 55
const lowest_y = 135

// More nights than this would leave no room for the huts' names.
const max_nights = 8

// A phone gets the plain trail, and so does a trip that's long or has a hut with no altitude.
pub view Profile(walk: Walk, huts: List<Hut>) {
  live altitudes = walk.huts.filter_map(id => find_hut(huts, id)?.altitude).map(it => Int(it))
  live is_drawable = 2 <= walk.huts.size <= max_nights and @altitudes.size == walk.huts.size

  if @is_drawable {
    <figure class="profile wide-only" style.max-width="{walk.huts.size * 16}rem">
      <Ridgeline altitudes={@altitudes}/>
      <figcaption>
        for at, id in walk.huts key at {
          <div><strong>{hut_name(huts, id)}</strong><small>{dates.night_of(walk, at)}</small></div>
        }
      </figcaption>
    </figure>
  }
  <div class.narrow-only={@is_drawable}><Trail walk={walk} huts={huts}/></div>
}

view Ridgeline(altitudes: List<Int>) {
  live width = altitudes.size * night_width
  live stops = points(altitudes)
  live path = @stops.map(((x, y)) => "{x},{y}").join(" ")

  <svg viewBox="0 0 {@width} {height}" role="img" aria-label="The altitude of each night's hut">
    <polygon points="0,{height} {@path} {@width},{height}"/>
    <polyline points={@path}/>
    for at, (x, y) in @stops key at {
      <g transform="translate({x} {y})">
        <path class="walls" d="M-10 3V-11H10V3Z"/>
        <path class="roof" d="M-14-10 0-22 14-10ZM-2 3V-6H3V3Z"/>
        <text y="-30">"{altitudes[at].with_commas()} m"</text>
      </g>
    }
  </svg>
}

fn points(altitudes: [Int]) -> List<(Int, Int)> {
  (some(low), some(high)) = (altitudes.min(), altitudes.max()) else return []

  // A gentle route shouldn't be stretched to look steep.
  range = max(high - low, 400)
  List.filled_by(altitudes.size, at => {
    (
      at * night_width + night_width / 2,
      lowest_y - (altitudes[at] - low) * (lowest_y - highest_y) / range,
    )
  })
}
