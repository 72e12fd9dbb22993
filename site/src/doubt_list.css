.doubted { --gap: 0.4rem }
.doubted .number { flex: none; white-space: nowrap }
