.office-clock p { flex: 1 1 14rem }
.zone-field :global(input) { width: 100% }
