h1 { overflow-wrap: anywhere }
.brief { max-width: 44rem; white-space: pre-wrap; overflow-wrap: anywhere }
