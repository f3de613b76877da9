.small { width: 4.25rem; padding-inline: 0 }
.take-back { width: 4.25rem; min-height: 0; padding: 0; font-size: 0.8rem; white-space: nowrap }
