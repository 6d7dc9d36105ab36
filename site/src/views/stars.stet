import icons { Icon }
import ../game/record { Record, Star }

// A round's three stars, small enough for a button.
pub view Stars(record: Record) {
  <span class="stars" role="img" aria-label="{record.star_count()} of {Star.all.size} stars">
    for star in Star.all {
      <Icon name={icons.star} class="star" class.earned={record.has(star)}/>
    }
  </span>
}

// The same, with what each is for.
pub view StarList(record: Record) {
  <ul class="star-list">
    for star in Star.all {
      is_earned = record.has(star)
      <li
        class.earned={is_earned}
        aria-label="{star.label}: {if is_earned { "earned" } else { "not earned" }}"
      >
        <Icon name={icons.star} class="star" class.earned={is_earned}/>
        {star.label}
      </li>
    }
  </ul>
}
