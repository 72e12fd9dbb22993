.outlook p + p { margin-top: 0.25rem }
