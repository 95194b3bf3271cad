<svg xmlns="http://www.w3.org/2000/svg" viewBox="-11 -11 22 22"><circle r="10" fill="#79c143" stroke="#33241a"/><circle cx="-3.5" cy="-1.5" r="1.6" fill="#33241a"/><circle cx="3.5" cy="-1.5" r="1.6" fill="#33241a"/><path d="M-3 3.5q3 3 6 0" fill="none" stroke="#33241a" stroke-width="1.3" stroke-linecap="round"/></svg>
