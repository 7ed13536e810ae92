h2 { font-size: 1.4rem }
.alert p { max-width: none }
