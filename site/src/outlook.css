.outlook p { margin-block: 0 }
.outlook p + p { margin-top: 0.25rem }
