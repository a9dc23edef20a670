// The lid of the tin that's being followed, and its story.
import icons { Icon }
import ../paints
import ../story { Story }
import ./viewpoint

pub view LidCard(story: Story, paint: u32) {
  <section class="panel lid-card" aria-label="The tin that you're following">
    <div
      class="lid"
      class.turned={not story.is_full}
      class.long={story.marks.size > 5}
      style.--paint="{paints.css_color(paint)}"
    >
      <p class="code">
        for position, mark in story.marks key position {
          <span class.read={story.reading == position}>{mark}</span>
        }
      </p>
      <p class="seat">"{story.seat}"</p>
    </div>
    <div class="story">
      <strong>{story.whereabouts}</strong>
      <p>{story.decision}</p>
      <button class="small" aria-pressed={viewpoint.is_riding} on.click={viewpoint.toggle_ride()}>
        <Icon name={icons.locate_fixed}/>
        "Ride along"
      </button>
    </div>
  </section>
}
