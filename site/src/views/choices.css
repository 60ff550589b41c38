#programs { max-height: 9rem; overflow: auto; overflow-wrap: anywhere }
#programs label { padding: 0.25rem }

#first-line small { overflow: hidden; text-overflow: ellipsis; white-space: nowrap }

#columns { display: grid; gap: 0.75rem }
.picker { display: grid; grid-template-columns: minmax(0, 1fr) 6.5rem; align-items: end; gap: 0.25rem }
select { width: 100%; min-width: 0; text-overflow: ellipsis }
