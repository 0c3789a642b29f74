<svg xmlns="http://www.w3.org/2000/svg" viewBox="-20 0 140 140"><path fill="#b8623a" d="M28 0H72V8H67L65 14C86 22 97 40 97 60C97 92 70 120 50 140C30 120 3 92 3 60C3 40 14 22 35 14L33 8H28Z"/><path fill="#7c1f3d" d="M16 45H84C94 75 70 106 50 124C30 106 6 75 16 45Z"/></svg>
