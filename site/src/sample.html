<div style="background: linear-gradient(120deg, #0f766e, #fbbf24)">
  <h1 style="color: white">Hello, Harbor Street</h1>
</div>
<p style="color: #a6a6a6; font-size: 10pt">Priya Nair, Facilities · 3 minute read</p>
<p>After eleven years at Mill Road, we open our new doors on <b>Monday, March 1</b>.</p>
<p class="MsoNormal">
  <span style="font-size: 11.0pt; font-family: Calibri; color: black">Crates arrive on February 22.
  Label each one with your new desk number from the <a href="/plan">seating plan</a></span>
</p>
<div style="background: rgba(0, 120, 212, 0.18)">
  <h3 style="color: #2e74b5">Before you pack</h3>
  <div style="background: rgba(255, 192, 0, 0.4)">
    Take your laptop home on Friday.
    <span style="background: rgba(232, 17, 35, 0.25); color: #c00000">Unlabeled crates
    will be recycled.</span>
  </div>
</div>
<ul>
  <li><span style="color: black">Your badge works at both buildings.</span></li>
  <li><span style="color: black">Bike lockers are on level B1.</span></li>
  <li>Parking permits <span style="background: yellow">have to be renewed</span> by April.</li>
</ul>
<table>
  <tr bgcolor="#1f3864" style="color: white"><th>Team</th><th>Floor</th><th>Moves on</th></tr>
  <tr><td>Support</td><td>2</td><td><font color="#00b050">February 25</font></td></tr>
  <tr><td>Finance</td><td>3</td><td><font color="#00b050">February 26</font></td></tr>
</table>
<p style="background: white; color: #777">This gray misses its target by a hair.</p>
<p style="opacity: 0.45">Questions? Write to <a href="/help">the Facilities desk</a></p>
