.correctors { margin: 0; padding: 0.25rem 0; list-style: none }
.correctors small { display: block }
select { width: auto; max-width: 16rem }
