.results li { position: relative; flex-wrap: wrap; row-gap: .25rem }
.results div { flex: 1 1 16rem; overflow-wrap: anywhere }
.results p { display: grid; flex: 0 1 20rem; overflow-wrap: anywhere }

/* A short name is hard to hit with a finger, so its whole row opens the series. */
.results a::after { content: ""; position: absolute; inset: 0 }
