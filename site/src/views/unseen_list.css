header { padding: 10px 10px 0 }
h2 span { font-size: 12px; font-weight: normal }
header p { margin: 0; font-size: 12px }
