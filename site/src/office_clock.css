.office-clock p { flex: 1 1 14rem }
