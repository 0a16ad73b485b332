header { display: flex; flex-wrap: wrap; align-items: center; gap: 6px 20px; padding: 0 4px }

h1 { margin: 0; font-size: 1.35rem; letter-spacing: -0.02em; white-space: nowrap }

/* The last word hasn't loaded yet. */
h1 span { padding: 0 5px; border: 1.5px dashed #ffc043; border-radius: 5px; color: #ffc043 }

.recording { display: flex; flex: 1 1 18rem; flex-wrap: wrap; gap: 0 12px; min-width: 0; margin: 0 }
.recording strong { overflow: hidden; text-overflow: ellipsis; white-space: nowrap }

.buttons { display: flex; flex-wrap: wrap; gap: 6px }

.refusal { display: flex; align-items: center; justify-content: space-between; gap: 12px }
.refusal p { margin: 0; overflow-wrap: anywhere }
