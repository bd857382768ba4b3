p { margin: 0; font-size: 13px }
