/* The box runs from the right, so it's cut at the left. The <bdi> keeps the text in its own order. */
.keeps-end {
  display: block;
  min-width: 0;
  overflow: hidden;
  direction: rtl;
  text-align: left;
  text-overflow: ellipsis;
  white-space: nowrap;
}
