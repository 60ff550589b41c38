#programs { max-height: 9rem; overflow: auto; overflow-wrap: anywhere }
#programs label { padding: 0.25rem }

#first-line { grid-template-columns: auto 6rem; justify-content: space-between; align-items: center }
#first-line small { grid-column: 1 / -1; overflow: hidden; text-overflow: ellipsis; white-space: nowrap }

#columns { display: grid; grid-template-columns: repeat(auto-fill, minmax(min(15rem, 100%), 1fr)); gap: 0.75rem 1rem }
.picker { display: grid; grid-template-columns: minmax(0, 1fr) 6.5rem; align-items: end; gap: 0.25rem }
select { width: 100%; min-width: 0; text-overflow: ellipsis }
