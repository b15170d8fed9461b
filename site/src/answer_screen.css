h1 { overflow-wrap: anywhere }
.topics { --gap: 0.35rem; margin-top: 0.4rem }
.topics a { text-decoration: none }
