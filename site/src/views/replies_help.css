p { max-width: 48rem }
