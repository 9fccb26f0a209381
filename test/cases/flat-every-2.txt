10188 9721 9864 10074 9797 9986 10036 9834 9738 10039 10199 9871 9933 10329 9888 9897 10481 9694
10159 9599 9881 10301 10244 9820 9909 10016 9748 10110 10446 9729 9604 10058 9976 10361 9968 9990
9962 9802 10135 9735 10233 10002 10101 9889 9816 10360 10094 10241 10037 10522 10072 9794 10154
10085 9536 9977 10196 10160 9932 9757 10098 9771 10265 9939 9815 9886 9838 9888 9853 9924 10048
10119 9778 9810 9914 10013 10020 9591 10341 9822 10363 9730 9807 9950 9955 9846 10147 9640 10211
9836 10250 9918 9720 10090 10446 9990 10022 9920 9825 9850 9736 9718 10014 10324 10105 10095 10050
9827 10037 9916 10188 10246 10251 10073 10209 9868 9980 9958 9819 9795 9823 9908 9615 10409 10041
10009 10124 9969 10098 10097 10147 9553 10208 10030 10125 10092 10053 10284 9926 10102 9943 9999
10480 10353 10059 10179 9956 9621 10106 9940 9756 9539 10281 10107 10103 9849 9999 10270 9884 10044
9798 10036 9784 9900 9929 10174 10080 9870 9971 9988 9990 9819 10156 10046 10031 10494 9901 10132
9693 10375 9814 9792 9958 9806 9751 10149 10131 10001 9925 10128 9873 9852 10184 9817 9826 10104
9938 9801 9968 9947 9854 10052 10134 10205 9744 10021 10014 9585 9827 10006 9644 10075 10259 9741
10293 10714 9944 9938 9910 9418 9754 10174 9944 10127 9997 9987 10108 9780 10082 10058 9759 9672
9896 10544 10317 10231 9934 10050 9966 10217 10105 9616 10162 10180 9892 9850 10112 9884 10057 10007
9893 9768 10446 9844 10049 9969 9998 9689 9823 9738 10234 9836 9827 10179 10070 10257 10114 10006
9823 10306 9964 9822 9958 9960 10292 10486 9951 10194 9841 9950 9853 10020 10120 10038 9924 9989
9854 10102 9921 10047 10190 9877 10296 9540 9873 10190 9934 9800 9896 10309 10354 9723 9864 9861
10282 9955 10077 10034 10000 9929 10200 10010 9783 9974 9735 10019 9910 9811 9596 10440 9976 10346
9829 10079 10367 10156 9872 9587 9713 10090 10148 10137 10016 10057 10132 9955 10081 10106 9819
10174 10348 10487 10113 9988 9749 10168 10168 9837 10153 9912 9765 10002 9935 9882 9892 9911 9725
10432 10297 9781 10111 10025 9985 10350 10145 9779 9928 9644 10077 10034 10039 9958 10009 10057
10384 10037 9943 10104 10174 10235 10233 9954 10192 9862 9731 9865 10114 9683 10331 9980 10113 9924
9736 9940 10105 9796 10051 9808 9666 9798 10087 9721 10127 10000 9847 9993 10363 10159 10159 9940
9695 10199 10265 10109 10115 10118 10033 9941 10203 10047 9602 10020 9939 9707 10341 10479 9767
10146 9953 10041 9887 10021 10271 10056 9935 9931 9824 9944 9743 10232 9588 10025 9827 9857 9878
9866 10215 10213 9746 9755 10307 10316 10136 9575 10210 9783 10089 9775 10029 9874 10043 9788 10009
9780 10019 9923 10448 10129 9571 10037 10279 9899 9874 9939 10308 10205 10266 9776 9934 9802 9967
10092 9769 10116 10415 9782 9921 10046 10049 9678 10214 10042 9981 9954 10448 9751 9986 9920 10171
10081 10182 10034 10540 10034 10032 9931 10107 9915 10084 10287 10095 9961 10192 10009 10269 10042
10082 9900 10140 10119 10102 9973 10186 9960 9836 10028 10465 9806 9916 9904 10093 9996 9898 9943
10386 9711 10058 9836 10015 10335 9947 10202 10102 10031 10080 10010 10187 10093 9688 9897 10131
10163 9945 9936 9819 10065 10066 9978 9825 10113 9976 9826 10048 10160 9518 10089 10046 9846 9715
9891 10062 9791 9725 10203 9863 10063 9550 10136 10139 10174 9851 9825 10003 10012 9913 9736 10168
10008 10033 9720 9888 9967 9939 9783 9853 9696 10037 10337 9892 10565 10301 10286 10149 10039 9740
9957 9926 10056 9997 10163 10014 9563 9956 9970 10045 9835 9868 10208 10003 10449 10107 10177 9940
10235 9749 9874 9798 9960 9865 9848 10063 9653 9949 10186 9919 9915 9936 9815 9908 9941 9908 9837
9796 10035 9695 10045 9879 10264 10157 10062 9998 9934 9967 9969 9588 10075 10244 10016 10367 10163
9872 9697 9989 9980 10269 10071 10406 9999 9900 9694 10049 10330 9978 10092 9826 10044 10103 10182
10171 9871 9703 10102 9896 9984 10183 9884 10049 9808 10069 9814 10025 10130 10247 9902 10189 10061
10008 10084 10027 10063 9920 9906 9789 9823 9933 9770 9912 10400 9866 10177 9837 9822 10479 9866
10422 9801 9797 9887 9960 9866 9994 10060 10009 10015 9938 9909 10069 9706 10198 9963 10194 9896
9950 10079 10264 9761 9902 10198 9978 10043 10184 10053 10061 10236 10051 10124 9848 9712 9849 10367
9995 10184 9986 9941 10071 9969 9688 10078 10348 10107 10220 9971 10061 10056 10277 10198 9615 10231
9925 10029 9699 10149 10027 9950 10098 10210 10281 10292 10161 9930 9766 10102 9945 10243 10051
10160 9746 10097 9848 9965 10011 10100 10019 9911 9984 9850 9930 10319 9823 9722 9606 9962 10208
10199 10241 10221 9810 10232 9915 9718 10067 10372 10015 10241 9933 9870 9886 9881 10173 10321 9832
9942 9961 9977 10138 10146 10236 9964 10302 10157 10068 9661 9720 9870 10074 10316 10136 9691 9838
10213 9704 9688 10295 10238 9814 9969 9969 10009 10054 10286 9876 9802 10219 9934 9848 10357 9984
10272 9893 9644 10043 9808 10052 10020 9925 9495 9881 10180 9956 9710 9981 10298 9937 10177 9685
9920 10025 10034 9969 9968 10137 10040 9958 9939 10494 10204 9627 10197 10045 10209 9922 10097 9720
10518 9997 9804 9868 10084 9680 9936 9914 9795 10436 10118 9833 10108 10109 10002 10163 9824 9988
9887 9815 10336 10065 9864 10359 10050 10172 10307 9951 9889 10404 10217 9773 9839 9890 10030 9878
9909 10112 9695 10457 10079 10084 10020 9970 10110 10016 10187 9981 9797 9971 10231 9865 10108 10205
9852 10341 9951 9859 9933 9915 9796 9964 9800 9959 10001 9997 9947 9889 9760 10027 9837 9947 9875
9821 9967 10530 9928 10066 10250 9748 10462 10236 9879 9943 9703 9731 10355 10145 9894 10000 9973
10104 9764 10182 9944 9876 9875 10055 9735 10009 9999 10038 10046 10324 10327 10217 9927 10349 9879
10059 9674 10096 10233 9566 10225 10056 10108 9937 9902 10182 10151 10079 9739 10005 9843 9954 10207
10318 9982 10234 9918 9428 9796 10129 10325 10100 9627 10000 9884 9760 9615 9826 9927 10244 9920
9765 10145 10048 9864 10244 10024 10282 9891 9809 9794 9676 10006 10002 10422 9926 10476 10072 9964
9687 10106 9773 10074 10109 9707 10116 9969 10407 9788 9685 9644 9993 10413 10040 9729 10042 10027
10152 10010 10015 9803 10045 9723 9684 10264 10217 10053 10050 9909 9956 9827 10224 10034 9942 9992
9831 9926 10130 10004 10191 10160 10442 10123 10271 9601 9828 10399 10339 9967 9953 10294 9832 9885
9976 10066 10076 10076 9715 10034 10005 9938 10027 9947 9689 9888 9668 9641 9851 10220 10222 10127
10052 9876 9979 10310 9996 10155 10664 9715 10241 10355 9947 9982 9754 9853 10329 10071 10032 9930
9868 9823 10016 10221 10097 10152 9872 9812 9765 9914 10079 9834 10031 9925 9832 10082 9639 10113
9411 9954 10065 9923 9983 10039 9996 9961 10099 9914 9939 10037 9925 10184 10323 10110 9955 9817
10041 9931 10177 10062 10274 9806 9879 9773 10068 9805 10353 10069 10072 10184 9936 10080 9926 10101
9783 9806 10220 10019 9618 9865 9918 10002 10377 10127 10100 9617 9978 10288 10309 10212 9750 10431
9949 10009 10236 9848 9987 10053 9917 10082 9892 9966 10205 10401 9905 9885 10203 9807 10216 9923
10230 9805 10143 10041 9976 10120 10011 10143 10161 9846 10078 9924 9970 9987 10019 9991 9723 10229
10040 10000 10107 9787 10337 10082 10210 10178 10053 9705 9966 10032 9592 10173 9925 10131 10155
10182 9924 9984 9755 10161 10208 9955 9792 10088 10031 10198 9877 9841 9669 9814 10416 9995 9971
10030 9827 9854 10005 10057 9844 10322 10093 9979 10045 9956 9989 9955 9645 10192 9644 10283 9938
9735 10096 10155 9773 10142 10163 9996 9535 9990 9841 10232 10029 9719 10003 9868 10120 9967 9855
9916 9890 9876 9725 10127 9961 10320 9939 10087 9909 9921 9817 10085 10280 10145 9854 9685 9756 9929
10066 10119 10033 10242 10079 9829
