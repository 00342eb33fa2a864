<svg xmlns="http://www.w3.org/2000/svg" viewBox="0 0 56 56" fill="none" stroke="#e9c46a" stroke-opacity=".13">
  <path d="M14 14h28v28H14zM28 8.2 47.8 28 28 47.8 8.2 28zM28 0v8.2M28 47.8V56M0 28h8.2M47.8 28H56M0 0l14 14M56 0 42 14M0 56l14-14M56 56 42 42"/>
</svg>
