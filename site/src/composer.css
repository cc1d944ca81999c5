.replying { flex-wrap: nowrap; justify-content: space-between }
textarea { min-height: 7rem; font-family: var(--font-serif); font-size: 1.125rem }
.alert { max-width: none; overflow-wrap: anywhere }
