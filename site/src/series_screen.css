main { --tile-width: 19rem }
h1 { overflow-wrap: anywhere }
.offer { max-width: 55% }
.offer span { overflow: hidden; text-overflow: ellipsis; white-space: nowrap }
