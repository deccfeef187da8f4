pub view Lemon(is_earned: Bool) {
  <svg class="lemon" class.earned={is_earned} viewBox="0 0 24 24" aria-hidden="true">
    <path d="M4 10Q6 4.5 12 4.5T20 10Q24 12 20 14Q18 19.5 12 19.5T4 14Q0 12 4 10z"/>
  </svg>
}

pub view Lemons(count: Int) {
  <span class="lemons" role="img" aria-label="{count} of 3 lemons">
    for i in 0..3 { <Lemon is_earned={i < count}/> }
  </span>
}
