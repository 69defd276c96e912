<?xml version="1.0" encoding="UTF-8"?>
<lift version="0.13">
  <entry id="ngai">
    <lexical-unit><form lang="qaa"><text>ngai</text></form></lexical-unit>
    <sense id="ngai-tree">
      <grammatical-info value="n"/>
      <gloss lang="bi"><text>tri; wud</text></gloss>
      <gloss lang="en"><text>tree; wood</text></gloss>
      <example>
        <form lang="qaa"><text>Ngai lap.</text></form>
        <translation><form lang="en"><text>The tree is big.</text></form></translation>
      </example>
    </sense>
    <sense id="ngai-canoe">
      <grammatical-info value="n"/>
      <gloss lang="bi"><text>kenu</text></gloss>
      <gloss lang="en"><text>canoe</text></gloss>
      <trait name="dialect" value="North"/>
      <relation type="synonym" ref="waka"/>
    </sense>
    <variant><form lang="qaa"><text>ngei</text></form><trait name="dialect" value="South"/></variant>
  </entry>
  <entry id="nu">
    <lexical-unit><form lang="qaa"><text>nu</text></form></lexical-unit>
    <sense id="nu-water">
      <grammatical-info value="n"/>
      <gloss lang="bi"><text>wota</text></gloss>
      <gloss lang="en"><text>fresh water</text></gloss>
      <relation type="see" ref="tasi"/>
    </sense>
  </entry>
  <entry id="kape">
    <lexical-unit><form lang="qaa"><text>kape</text></form></lexical-unit>
    <sense id="kape-crab">
      <grammatical-info value="n"/>
      <gloss lang="bi"><text>krab</text></gloss>
      <gloss lang="en"><text>crab</text></gloss>
    </sense>
  </entry>
  <entry id="m̃atu">
    <lexical-unit><form lang="qaa"><text>m̃atu</text></form></lexical-unit>
    <sense id="m̃atu-crab">
      <grammatical-info value="n"/>
      <gloss lang="bi"><text>krab kokonas</text></gloss>
      <gloss lang="en"><text>coconut crab</text></gloss>
      <relation type="see" ref="kape"/>
    </sense>
  </entry>
  <entry id="m̃etu">
    <lexical-unit><form lang="qaa"><text>m̃etu</text></form></lexical-unit>
    <trait name="dialect" value="South"/>
    <relation type="_component-lexeme" ref="m̃atu">
      <trait name="variant-type" value="Dialectal Variant"/>
    </relation>
  </entry>
  <entry id="muli1">
    <lexical-unit><form lang="qaa"><text>muli</text></form></lexical-unit>
    <sense id="muli-return">
      <grammatical-info value="v"/>
      <gloss lang="bi"><text>kambak</text></gloss>
      <gloss lang="en"><text>to return</text></gloss>
    </sense>
  </entry>
  <entry id="muli2">
    <lexical-unit><form lang="qaa"><text>muli</text></form></lexical-unit>
    <sense id="muli-orange">
      <grammatical-info value="n"/>
      <gloss lang="bi"><text>aranis</text></gloss>
      <gloss lang="en"><text>orange (fruit)</text></gloss>
    </sense>
  </entry>
  <entry id="waka">
    <lexical-unit><form lang="qaa"><text>waka</text></form></lexical-unit>
    <trait name="dialect" value="South"/>
    <sense id="waka-canoe">
      <grammatical-info value="n"/>
      <gloss lang="bi"><text>kenu</text></gloss>
      <gloss lang="en"><text>canoe</text></gloss>
      <relation type="see" ref="nakur"/>
    </sense>
  </entry>
  <entry id="nakur">
    <lexical-unit><form lang="qaa"><text>nakur</text></form></lexical-unit>
    <trait name="access" value="tabu"/>
    <sense id="nakur-mask">
      <grammatical-info value="n"/>
      <gloss lang="bi"><text>mas</text></gloss>
      <gloss lang="en"><text>dance mask</text></gloss>
    </sense>
  </entry>
</lift>
