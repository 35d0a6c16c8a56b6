import /site/src/bowls { Bowl }

// A bowl's letter on its color, as on its lid.
pub view Chip(bowl: Bowl) {
  <span class="bowl-chip" style.background-color={bowl.color} aria-hidden="true">
    {bowl.initial}
  </span>
}
