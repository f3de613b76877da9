button { width: 4.25rem; max-width: 100%; white-space: nowrap }
.small { padding-inline: 0 }
.take-back { min-height: 0; padding: 0; font-size: 0.8rem }
