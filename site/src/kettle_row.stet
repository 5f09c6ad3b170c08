pub view KettleRow(count: Int) {
  <span class="kettles" role="img" aria-label={count.with_noun("kettle", "kettles")}>
    for k in 0..count key k {
      <svg viewBox="0 0 24 22" aria-hidden="true">
        <path d="M5 10a5.5 8 0 0 1 11 0" fill="none"/>
        <path d="M2 21a8.5 12.5 0 0 1 15.5-7l5-5.5-2 8.5-1.5 1.5v2.5z"/>
      </svg>
    }
  </span>
}
