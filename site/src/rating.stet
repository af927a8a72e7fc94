import icons { Icon }

// Three stars, of which this many have been earned.
pub view Rating(stars: Int) {
  <span class="rating" role="img" aria-label="{stars} of 3 stars">
    for star in 0..3 {
      <span class.earned={star < stars}><Icon name={icons.star}/></span>
    }
  </span>
}
