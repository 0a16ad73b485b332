.play { width: 5.6rem }
select { width: auto; height: 28px; min-height: 0; padding-block: 0; font-size: 12.5px }

.clock {
  min-width: 4.3em;
  font-size: 1.1rem;
  font-weight: 600;
  text-align: right;
  white-space: nowrap;
}

input { flex: 1 1 5rem; width: 5rem; min-width: 0 }
