.fates { --tile-width: 13rem }
