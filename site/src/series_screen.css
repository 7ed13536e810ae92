main { --tile-width: 19rem }
h1 { overflow-wrap: anywhere }
.stats { margin-bottom: 2rem }
dd { font-size: 1.4rem }
button { flex: none }
p small.own { color: inherit }
