.found-homes { margin: .125rem 0 0; padding: 0; list-style: none; overflow-wrap: anywhere }
.found-homes li { margin: 0 }

@media (width >= 40rem) {
  :has(> .found-homes) { padding-block: .375rem }
}
