arise awake bear beat become behold bend bet bid bind bite bleed blow break breed bring build burst
buy cast catch choose cling come cost creep cut deal dig draw drink drive dwell eat fall feed feel
fight find flee fling fly forgive freeze get give grind grow hang hear hide hit hold hurt keep kneel
know lay lead leave lend let lose make mean meet pay put quit read rebuild repay reread rewind rid
ride ring rise run say see seek sell send set shake shed shoot shrink shut sing sink sit slay sleep
slide sling slink slit speak speed spend spin spit split spread spring stand steal stick sting stink
stride strike strive swear sweep swim swing take teach tear tell think throw thrust tread unwind
uphold wake wear weave weep win wind wring write
