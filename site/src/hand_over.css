.can-hang { overflow-wrap: anywhere }
.can-hang ul { max-height: 14.5rem; overflow-y: auto; line-height: 2 }
