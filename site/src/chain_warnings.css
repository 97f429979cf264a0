.other-losses { flex-wrap: wrap; overflow-wrap: anywhere }
.losses { color: var(--lost) }
